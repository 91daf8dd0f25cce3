// Checks that a number keeps its sign.
import ./samples { expect_sure, expect_weak }

const weather = "expect=esperan; tonight=esta noche; dams=presas; today=hoy; claim=solicite; "
  + "people=personas; must=deben; leave=salir"

test "a sign that was put into words stays in its span, which goes to review" {
  (original, expected) = each(
    ("Expect <b>-5</b> tonight.", "Se esperan <b>5 bajo cero</b> esta noche."),
    ("Dams are at <b>50%</b> today.", "Las presas están al <b>50 por ciento</b> hoy."),
    ("Claim <b>$180</b> today.", "Solicite <b>180 dólares</b> hoy."),
    ("People <b>65+</b> must leave.", "Las personas de <b>65 o más</b> deben salir."),
  )
  expect_weak(original, expected, weather)
}

test "a sign that the translation keeps is marked, and is sure" {
  (original, expected) = each(
    ("Dams are at <b>50%</b> today.", "Las presas están al <b>50 %</b> hoy."),
    ("Dams are at <b>50%</b> today.", "Las presas están al <b>%50</b> hoy."),
    ("Claim <b>$180</b> today.", "Solicite <b>180 $</b> hoy."),
    ("Claim <b>$180</b> today.", "Solicite <b>$180</b> hoy."),
    ("Expect <b>-5</b> tonight.", "Se esperan <b>−5</b> esta noche."),
  )
  expect_sure(original, expected, weather)
}

test "a sign that was dropped or changed goes to review, even in a whole clause" {
  (original, expected) = each(
    ("<b>Expect -5 tonight</b>.", "<b>Se esperan 5 esta noche</b>."),
    ("Claim <b>$180</b> today.", "Solicite <b>180</b> hoy."),
    ("<b>Claim $180 today</b>.", "<b>Solicite €180 hoy</b>."),
  )
  expect_weak(original, expected, weather)
}
