// What a night brings. summers.stet has the plan of each one.
import ./fox { Name }
import ./point { Point }

// A fox waits in the dunes at `lookout`, and then sets off on his usual round of the beach.
pub data Arrival { name: Name, lookout: Point, round: List<Point> }

pub data Plan {
  title: Text,
  forecast: Text,
  wind: Point,
  fish: List<Point>,
  arrivals: List<Arrival>,
}
