// Checks that each copy of a repeated word goes with the words of its own phrase.
import ./samples { expect_sure }

const entries = "flood=inundación; storm=tormenta; fire=incendio; warning=alerta; road=carretera; "
  + "days=días; litres=litros; zone=区"

test "a phrase doesn't take its neighbor's word" {
  (original, expected) = each(
    (
      "Read the <b>flood warning</b> and the storm warning.",
      "Lea la <b>alerta de inundación</b> y la alerta de tormenta.",
    ),
    (
      "Read the flood warning and the <b>storm warning</b>.",
      "Lea la alerta de inundación y la <b>alerta de tormenta</b>.",
    ),
    (
      "Read the <a 1>flood warning</a>, the <a 2>storm warning</a> and the <a 3>fire warning</a>.",
      "Lea la <a 1>alerta de inundación</a>, la <a 2>alerta de tormenta</a> y la <a 3>alerta de incendio</a>.",
    ),
    (
      "Read the <a 1>flood warning</a> and the <a 2>storm warning</a>.",
      "Lea la <a 2>alerta de tormenta</a> y la <a 1>alerta de inundación</a>.",
    ),
    (
      "Avoid <b>Bruxner Road</b> and Wyrallah Road.",
      "Evite la <b>carretera Bruxner</b> y la carretera Wyrallah.",
    ),
    ("Wait <b>3</b> days with 3 litres.", "Con 3 litros espere <b>3</b> días."),
    ("Zone 5 or <b>Zone 10</b>", "5区或<b>10区</b>"),
  )
  expect_sure(original, expected, "{entries}; {each("or=或", "")}")
}
