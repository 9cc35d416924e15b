// How one cone's entry in the saved text can be.
type Entry = missing | good(Design) | bad(Damage)

table Damage   | text: Str {
  too_tall     | `{"height":999}`
  too_few      | `{"reaches":[60,60]}`
  not_whole    | `{"grams":1.5}`
  huge         | `{"grams":1e999}`
  half_letter  | `{"grams":"\ud800"}`
  named_twice  | `{"height":999,"height":0}`
  nothing      | "null"
  not_a_design | `[[{"pip":{}}]]`
}

test "each cone is read by itself, whatever is wrong with the others" (entries: [Entry; 8]) {
  parts = Member.all.filter_map(member => match entries[Int(member)] {
    :missing => none
    :good(design) => some("\"{member.name}\":{json.encode(design)}")
    :bad(damage) => some("\"{member.name}\":{damage.text}")
  })

  saved = salvage(`{"designs":{` + parts.join(",") + "}}")
  for member in Member.all {
    expected = if entries[Int(member)] is :good(design) { design } else { first_design(member) }
    expect saved.garage.design(member) == expected
  }

  expect saved.lost == Member.all.filter(it => entries[Int(it)] is :bad(_))
}

test "what the page saves is all read back" (garage: Garage) {
  expect salvage(json.encode(garage)) == Salvage { garage, lost: [] }
}

test "an entry that's repeated, or isn't any cone's, doesn't cost the others" {
  entries = each(`"zed":7`, `"dot":{},"dot":{}`, `"dot":7,"dot":7`, `"pip":7`)
  saved = salvage(`{"designs":{"pip":{"grams":100},` + entries + "}}")
  expect saved.garage.design(:pip).grams == 100
}

test "an entry that's nested very deep doesn't cost the others" {
  deep = "[".repeat(20_000) + "]".repeat(20_000)
  saved = salvage(`{"designs":{"dot":` + deep + `,"pip":{"grams":100}}}`)
  expect saved.garage.design(:pip).grams == 100 and saved.lost == [:dot]
}

test "one notice names every cone that was lost" {
  expect salvage(`{"designs":{"pip":{}}}`).notice() is none
  expect salvage(`{"designs":{"dot":0,"pip":{},"dozy":0,"brick":0}}`).notice()
    == "Dozy, Dot and Brick couldn’t be read from what was saved, and are back to their first designs."
}
