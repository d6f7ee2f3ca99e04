// Lines up a night's visitors. A night has the same queue every time, so that it can be learned.
import random
import ./garden { Garden }
import ./night { Night }
import ./vector { xy }
import ./visitor { Visitor, Who }

const regulars: List<Who> = [:dowager, :colonel, :schoolboy, :vicar, :aunt, :sailor, :professor]

// They stand in parties of three.
pub fn line_up(night: Night, garden: Garden) -> List<Visitor> {
  var luck = random.new(night.number()), queue = List<Visitor>()
  spacing = (garden.length - 1100.0) / F64(night.visitors - 1)
  for ticket in 0..night.visitors {
    huddle = F64(1 - ticket % 3) * (spacing - 115.0)
    spot = garden.carpet.at(620.0 + F64(ticket) * spacing + huddle)
    place = spot + xy(0.0, luck.float() * 150.0 - 75.0)
    queue.push(Visitor { ticket, who: holder_of(ticket, night), place })
  }

  queue
}

fn holder_of(ticket: Int, night: Night) -> Who {
  // A nanny leads her party, so that there's room for the pram.
  if ticket % 9 == 3 and ticket / 9 < night.prams { return :nanny }
  if night.next() is none and ticket == night.visitors - 1 { return :mayor }
  regulars[(ticket + Int(night) * 2) % regulars.size]
}

test "each night has the visitors and the nannies that it promises" {
  night = each(Night.all)
  queue = line_up(night, Garden(night))
  expect queue.size == night.visitors
  expect queue.count(visitor => visitor.who == :nanny) == night.prams
  expect queue.all(
    it => 400.0 < it.nose().x < F64(night.hall) - 400.0 and it.nose().y.abs() < 330.0
  )
}
