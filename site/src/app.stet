import ./patterns/patterns
import ./rules/cast { Animal }
import ./rules/figure { Figure }
import ./rules/pose
import ./views/cloth
import ./views/doll { Doll }

view Page() {
  <main>
    <h1>"Nobody Touch the Goat"</h1>
    <svg viewBox="0 0 {pose.stage_width} {pose.stage_height}" role="img" aria-label="The family">
      for animal in Animal.all {
        <Doll
          figure={Figure { animal, layers: [patterns.cut_out(:fur(animal))] }}
          pose={pose.at_rest(animal)}
        />
      }
    </svg>
    for garment in cast.Garment.all {
      <cloth.Thumbnail layer={patterns.cut_out(:garment(garment))}/>
    }
  </main>
}
