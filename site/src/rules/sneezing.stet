// What a sneeze does to a sleeve, and to everyone's hats.
part of family

spec fn Family.is_on(self, thing: Thing, animal: Animal) -> Bool {
  thing == :fur(animal)
    or any worn in @worn { thing == :garment(worn.garment) and worn.by == animal }
}

// The dye that was on a layer's right arm is blue if it `is_hit`. All its other dye is as it was.
spec fn after_sneeze(was: Layer, now: Layer, is_hit: Bool) -> Bool {
  now.stains.size >= was.stains.size and every i, stain in was.stains {
    every cell: Cell {
      if is_hit and Part.right_arm.has(cell) {
        not now.stains[i].is_green(cell)
      } else {
        has_aired(stain, now.stains[i], cell, 0)
      }
    }
  }
}

// Where a garment is after a sneeze, counting from the left. That may be off an end of the row.
spec fn Worn.blown_to(self, sneezer: Animal) -> Int {
  if not @garment.is_hat() { return Int(@by) }
  if Int(@by) < Int(sneezer) { Int(@by) - 1 } else { Int(@by) + 1 }
}

spec fn without_hats(all: [Worn]) -> [Worn] { all.filter(worn => not worn.garment.is_hat()) }

// Each garment is on whoever stands where it's blown to, and nothing else is worn. The clothes
// that stay on keep their order.
spec fn are_blown(was: [Worn], now: [Worn], sneezer: Animal) -> Bool {
  without_hats(now) == without_hats(was) and every landed: Worn {
    now.has(landed) == any worn in was {
      worn.garment == landed.garment and worn.blown_to(sneezer) == Int(landed.by)
    }
  }
}

pub fn Family.sneeze(edit self, sneezer: Animal) {
  claim every thing: Thing {
    after_sneeze((old self).layer(thing), @layer(thing), (old self).is_on(thing, sneezer))
  }

  claim are_blown(old @worn, @worn, sneezer)
  claim every n in old @marks.size..@marks.size {
    @marks[n].scene.deed is :blown_on(_, blamed) and blamed == sneezer
  }

  @blow_through_sleeve(sneezer)
  @blow_hats(sneezer)
}

// A sneeze goes into the elbow, and right through every layer of that sleeve.
fn Family.blow_through_sleeve(edit self, sneezer: Animal) {
  claim identical(@worn, old @worn)
  claim every i, was in old @layers {
    after_sneeze(was, @layers[i], (old self).is_on(was.thing, sneezer))
  }

  sleeve = Part.right_arm.whole()
  hit = @figure(sneezer).layers.map(layer => layer.thing)
  prove every thing: Thing { hit.has(thing) == @is_on(thing, sneezer) }
  for at, thing in hit {
    invariant every i, was in old @layers {
      after_sneeze(was, @layers[i], hit[..at].has(was.thing))
    }

    @air_sleeve(thing, sleeve)
  }
}

fn Family.air_sleeve(edit self, thing: Thing, sleeve: Shape) {
  proved require every cell: Cell { sleeve.has(cell) == Part.right_arm.has(cell) }
  claim identical(@worn, old @worn)
  claim every i, was in old @layers { after_sneeze(was, @layers[i], was.thing == thing) }

  @layers[thing.index()].air_fully(sleeve)
}

fn Family.blow_hats(edit self, sneezer: Animal) {
  claim are_blown(old @worn, @worn, sneezer)
  claim only_adds_dye(old self, self)
  claim every n in old @marks.size..@marks.size {
    @marks[n].scene.deed is :blown_on(_, blamed) and blamed == sneezer
  }

  flights = @hat_flights(sneezer)
  @worn.retain(worn => not worn.garment.is_hat())
  for at, flight in flights {
    invariant only_adds_dye(old self, self)
    invariant every n in old @marks.size..@marks.size {
      @marks[n].scene.deed is :blown_on(_, blamed) and blamed == sneezer
    }

    invariant every landed: Worn {
      @worn.has(landed)
        == if landed.garment.is_hat() {
          any i in 0..at {
            flights[i].hat == landed.garment and flights[i].to == landed.by
          }
        } else {
          (old @worn).has(landed)
        }
    }

    invariant keeps_history(old self, self)
    invariant without_hats(@worn) == without_hats(old @worn)

    if flight.to is some(animal) { @wear(flight.hat, animal, :blown_on(flight.hat, sneezer)) }
  }
}

pub data Flight { hat: Garment, from: Animal, to: Animal? }

// Every hat is blown one head further from the sneezer, or off the end of the row.
pub fn Family.hat_flights(self, sneezer: Animal) -> List<Flight> {
  @worn.filter(worn => worn.garment.is_hat()).map(worn => {
    to = Animal.all.get(Int(worn.by) + direction(sneezer, worn.by))
    Flight { hat: worn.garment, from: worn.by, to }
  })
}
