// A floor is set out afresh on the day that it's poured, so whatever the storeys under it had lost
// by then is made up. Its settlement is only what they lose afterward.
import ./clips { Day }
import ./law
import ./shaft { Shaft, deepest_drop }

// A shaft, with how far each floor's place had already dropped when that floor was poured.
pub type Settling { pub readonly shaft: Shaft, before_pour: List<Int> }
  claim @before_pour.size == @shaft.pours.size
  claim every floor, poured in @shaft.pours {
    @before_pour[floor] == law.drop(@shaft, floor, poured)
  }
  claim every drop in @before_pour { 0 <= drop <= deepest_drop }

pub fn Settling.new(take shaft: Shaft) -> Settling {
  claim never panics
  claim identical(result.shaft, shaft)

  var before_pour = List<Int>()
  for floor, poured in shaft.pours { before_pour.push(shaft.drops(poured)[floor]) }
  Settling { shaft, before_pour }
}

// Each floor's settlement by the end of a day, in nanometres.
pub fn Settling.on(self, day: Day) -> List<Int> {
  claim never panics
  claim result.size == @shaft.pours.size
  claim every floor in 0..result.size { result[floor] == law.settlement(@shaft, floor, day) }

  // A floor hasn't settled at all until the day after it's poured, and it never rises.
  claim every floor, poured in @shaft.pours {
    if day <= poured { result[floor] == 0 }
  }

  claim every settled in result { 0 <= settled <= deepest_drop }

  drops = @shaft.drops(day)
  var settled = List<Int>()
  for floor, poured in @shaft.pours {
    proof law.settles_from_its_pour(@shaft, floor, day)
    settled.push(if day < poured { 0 } else { drops[floor] - @before_pour[floor] })
  }

  settled
}
