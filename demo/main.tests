test "the picture has each line, and says how many samples were skipped" {
  map = contours.draw(csv.decode<Sample>(survey, ','), "ph", :step(1), x: "east", y: "north")
  svg = picture(map, "ph").text()
  expect svg.contains("ph: 87 samples used, 9 skipped") and svg.count("<circle") == 87
  expect svg.count("<polyline") == 2 and svg.contains(">6</text>") and svg.contains(">7</text>")
}
