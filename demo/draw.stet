// Draws the ways to mix 12 buckets of concrete, with cement going right and sand going up. It
// prints an SVG element for a web page, in which pointing at a side shows the limits that form it.
import halfspaces { Interval, Region, at_least, at_most, exactly }

fn main() {
  var mixes = Region.new(3)  // A point is the buckets of (cement, sand, gravel).
  mixes.add(at_least("cement", [1, 0, 0], 1))
  mixes.add(at_least("gravel", [0, -1, 1], 0))
  mixes.add(exactly("total", [1, 1, 1], 12))
  mixes.add(at_most("workable", [0, -2, 1], 0))
  mixes.add(at_most("budget", [9, 2, 3], 50))

  view = mixes.view([0, 1], [Interval { low: 0, high: 5 }, Interval { low: 0, high: 5 }])

  // In SVG, y goes down.
  points = view.outline.map(at => {
    corner = view.corners[at].to_floats()
    "{corner[0].to_fixed(2)},{(5.0 - corner[1]).to_fixed(2)}"
  })

  Console.print("<svg viewBox='0 0 5 5' stroke-width='0.05'>")
  Console.print("<polygon points='{points.join(" ")}' fill='tan'/>")
  for at, side in view.sides {
    name = match side {
      :limits(labels) => labels.join(" and ")
      :window(axis, end) => "the window's {end.name} end on axis {axis}"
    }

    ends = "{points[at]} {points[(at + 1) % points.size]}"
    Console.print("<polyline points='{ends}' stroke='black'><title>{name}</title></polyline>")
  }

  Console.print("</svg>")
}
