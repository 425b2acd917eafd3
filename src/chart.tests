import ./sample
import ./screens { down, right }

test "the chart shows crops, rests, bare months, repeats and each year's feed" {
  var screen = screens.open()
  expect screen.press("").contains("""
                      ▏2027       ▏2028       ▏2029       ▏2030       ▏Later
     Field     Height JFMAMJJASONDJFMAMJJASONDJFMAMJJASONDJFMAMJJASONDJFMAMJJASOND
    ▸Top Field   14.5 ▏Wheat─···****··▏Kale───**·▏Fodder▏CoveBarley!Wheat─────
     Church Piece   9 **Barley▏Grass ley──·!Beans──···▏Wheat─────▏Grass ley──
     Long Meadow  3.2 **·▏Maize▏Wheat─────zz****·▏Fodder▏Cove▏Maize·**
     River Ham    1.8 ▏Gr▏Grass ley──▏Maize▏Cove··▏Kale───**Barley··**
     Feed             ▏284.75 t   ▏403 t      ▏332 t      ▏236 t      ▏93 t
    """)
}

test "a long plan turns its pages by key, and to follow the selection" {
  var screen = screens.open(Plan { ..sample.farm(2027), years: 12 }, size: (50, 24))
  expect screen.press("").contains("▏2027       ▏2028\n")
  expect screen.press("]]").contains("▏2031       ▏2032\n")
  expect screen.press("]]]]]").contains("▏2037       ▏2038\n")
  expect screen.press("[").contains("▏2035       ▏2036\n")
  expect screen.press(right + right).contains("▏2029       ▏2030\n")
}

test "the selected field is on a screen that hasn't room for them all" {
  var screen = screens.open(size: (80, 8))
  expect not screen.press("").contains("River Ham")
  expect screen.press(down.repeat(9)).contains("▸River Ham")
}

test "a screen of any size can be drawn" {
  var screen = screens.open(size: (each(1, 17, 29, 300), each(1, 5, 12, 90)))
  expect screen.press(down + right + "]") succeeds
}
