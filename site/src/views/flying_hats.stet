// Hats in mid-air, on their way from one head to the next.
import ../geometry/plane { Point, Transform }
import ../rules/director { Playing, contact_time, release_time }
import ../rules/family { Family, Flight }
import ../rules/grudges { direction }
import ./cloth { Cloth }

// A hat spins about this point, which is roughly its middle.
const crown = Point(0.0, -105.0)

fn place(flight: Flight, playing: Playing) -> Transform {
  t = (playing.seconds - contact_time) / (release_time - contact_time)
  heading = F64(direction(playing.act.actor(), flight.from))
  start = playing.pose(flight.from).place(flight.from, :head).apply(crown)
  landing = flight.to.map(to => playing.pose(to).place(to, :head).apply(crown))
  end = landing else (start + Point(300.0 * heading, 0.0))
  at = start + (end - start) * t - Point(0.0, 320.0 * t * (1.0 - t))
  plane.shift(at).turned(360.0 * t * heading).moved(crown * -1.0)
}

pub view FlyingHats(family: Family, playing: Playing?) {
  if playing is some(now) and now.is_blowing() {
    for flight in family.hat_flights(now.act.actor()) key flight.hat {
      <g class="flying" transform={place(flight, now).svg()}>
        <Cloth layer={family.layer(:garment(flight.hat))} part={:head}/>
      </g>
    }
  }
}
