// Checks that a time keeps its "am" or "pm".
import ./samples { expect_sure, expect_weak }

const roads = "roads=carreteras; close=cierran"
const leave = "leave=salga; before=antes"

test "a time that the translation keeps is marked whole, and is sure" {
  (time, kept) =
    each(("6am", "6am"), ("10:30 am", "10:30 am"), ("10:30 AM", "10:30 am"), ("6pm", "6 pm"))
  expect_sure("Roads close at <b>{time}</b>.", "Las carreteras cierran a las <b>{kept}</b>.", roads)
}

test "a translated am stays in its span, which is sure once the glossary has it" {
  original = "You must <b>leave before 6 am</b>."
  expected = "<b>Salga antes de las 6 de la mañana</b>."
  expect_weak(original, expected, leave)
  expect_sure(original, expected, "{leave}; am=de la mañana")
}

test "am doesn't pair with pm" {
  expect_weak("Roads close at <b>6 am</b>.", "Las carreteras cierran a las <b>6 pm</b>.", roads)
}

test "the verb am doesn't count" {
  entries = "I=estoy; safe=a salvo; am=de la mañana"
  expect_sure("Text <b>I am safe</b> to them.", "Escriba <b>estoy a salvo</b> a ellos.", entries)
  expect_sure("1. <b>Am I safe</b> here?", "1. ¿<b>Estoy a salvo</b> aquí?", entries)
}
