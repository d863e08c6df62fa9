// All that has happened to a family since it arrived. This is what's stored, in place of the dye.
import json { Json }
import ./cast { Animal, Garment }
import ./grudges { Grudge }
import ./runs { Runs }

pub type Step =
  | dunk(Garment, Runs)
  | put_on(Garment, Animal)
  | take_off(Garment)
  | collide(Grudge)
  | sneeze(Animal)
  | air
  | undress
  | put_back(Garment, Animal, next: Garment?)

Step is Json

// Steps repeat, so each kind is written once, and `order` has their places in `kinds`.
pub type Diary { kinds: List<Step>, order: List<Int> }
  claim every kind in @order { 0 <= kind < @kinds.size }

pub Diary is Json

pub fn Diary.new() -> Diary {
  claim result.steps().is_empty()

  Diary { kinds: [], order: [] }
}

pub fn Diary.steps(self) -> List<Step> { @order.map(kind => @kinds[kind]) }

pub fn Diary.size(self) -> Int { @order.size }

pub fn Diary.add(edit self, step: Step) {
  claim @steps() == (old self).steps() + [step]

  kind = @kinds.find(step) else @kinds.size
  if kind == @kinds.size { @kinds.push(step) }
  @order.push(kind)
}

pub fn Diary.goes_on_from(self, earlier: Diary) -> Bool {
  (all, first) = (@steps(), earlier.steps())
  first.size <= all.size and all[..first.size] == first
}

pub proof fn reads_back(diary: Diary) { claim json.try_decode<Diary>(json.encode(diary)) == diary }
