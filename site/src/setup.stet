// The shot that's being set up. Each change is saved at once.
import storage
import widgets/toasts
import ./layout { lay_out }
import ./shot { Power, Shot, aim_of }
import ./workshop

live saved = storage.slot("shot", Shot.first())
pub live shot = @saved.value

pub live lot = lay_out(@shot, workshop.cones)

task report_lost_shot {
  run while @saved.is_unreadable

  notice = "The saved shot couldn’t be read, so it’s back to the first shot."
  toasts.show(notice, kind: :warning, duration: 0s)
}

pub fn set_aim(degrees: Int) { @saved.change(it => it.aim = aim_of(degrees)) }

pub fn set_power(power: Power) { @saved.change(it => it.power = power) }

pub fn start_over() { @saved.set(Shot.first()) }
