fn Survey.recorded_room(self, tag: Str) -> Text? {
  @rooms.name_of(@home_of(@assets.id_at(try @row_of(tag))))
}

test "each asset is linked to its recorded room" {
  register = [
    Asset { tag: "lathe", room: "shop" },
    Asset { tag: "scope", room: "lab" },
    Asset { tag: "drill", room: "shop" },
  ]

  survey = Survey.new(register, [])
  expect survey.rooms.by_id.size() == 2
  expect survey.recorded_room("lathe") == "shop" and survey.recorded_room("drill") == "shop"
  expect survey.recorded_room("scope") == "lab"
  expect survey.recorded_room("kettle") is none
}
