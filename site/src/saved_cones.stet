// The designs that the browser keeps. All that can be read of the saved text is used, however
// damaged the rest is. The cones to show and play with are `workshop.cones`.
import json
import storage
import widgets/toasts
import ./cast { Member }
import ./design { Design }
import ./garage { Garage, salvage }

pub const storage_key = "cones"

// It's only written to, since it would read every design or none.
live slot = storage.slot(storage_key, Garage())

// The text as this tab last read it, and what could be read of that.
var known_text = read_text()
live salvaged = salvage(@known_text)

fn read_text() -> Text { Storage.get(:local, storage_key) else json.encode(Garage()) }

// In the order of `Member.all`.
pub fn designs() -> List<Design> { Member.all.map(member => @salvaged.garage.design(member)) }

// If the slot can't read all of its text, it copies that aside and starts from an empty garage, so
// the designs that can be read are put back.
pub fn save(member: Member, design: Design) {
  text = read_text()
  readable = salvage(text).garage
  @slot.change(it => {
    it.fill_from(readable)
    it.keep(member, design)
  })

  // If another tab has only just saved, this one still has to catch up with it.
  if text == @known_text { @known_text = read_text() }
}

// Reads what another tab has saved. Returns false if there's nothing new.
pub fn catch_up() -> Bool {
  if read_text() == @known_text { return false }
  @known_text = read_text()
  true
}

task report_lost_cones {
  restart on @salvaged.lost

  if @salvaged.notice() is some(notice) { toasts.show(notice, kind: :warning, duration: 0s) }
}
