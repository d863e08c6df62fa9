// What the family turns up in. It's dyed by the same rules as everything else.
import ./bundle { Bundle, Tool }
import ./cast { Garment }
import ./family { Family }
import ./stain { seconds_to_blue }

fn tied_all_over(garment: Garment, tool: Tool) -> Bundle {
  var tied = Bundle { garment }
  tied.scatter(tool)
  tied
}

// The vest is pegged with stars, and ready to dunk.
pub fn first_bundles() -> List<Bundle> {
  Garment.all.map(garment => if garment == :vest {
    tied_all_over(:vest, :star)
  } else {
    Bundle { garment }
  })
}

pub fn half_dressed() -> Family {
  var arriving = Family()
  frock = tied_all_over(:frock, :knot)
  arriving.dunk(:frock, frock.soaked(:whole))
  arriving.dunk(:frock, frock.soaked(:half))
  arriving.dunk(:bloomers, tied_all_over(:bloomers, :heart).soaked(:whole))
  for _ in 0..seconds_to_blue { arriving.air() }
  arriving.put_on(:frock, :donkey)
  arriving.put_on(:bloomers, :pig)
  arriving.put_on(:top_hat, :pig)
  arriving.put_on(:sun_hat, :sheep)
  arriving.put_on(:tutu, :rabbit)
  arriving
}

expect half_dressed().marks.is_empty()
