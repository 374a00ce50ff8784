import cli
import ./geometry { Polygon, Sides }
import ./motion
import ./rotor { Rotor, Rounding }

type Length = F64 where 1.0 <= it <= 10_000.0, "must be from 1 to 10000 mm"

// Builds a rotor that turns snugly inside a regular polygon.
data Options {
  sides: Sides = 4,        // how many sides the guide has
  guide: Length = 20.0,    // the length of a side of the guide
  rounding: Rounding = 0,  // the rotor's corners, from 0 (sharp) to 100 (a circle)
}

Options is cli.Cli { guide as "--guide MM", rounding as "--rounding PERCENT" }

fn main() -> u8 {
  options = cli.read<Options>("squarehole") catch e { return cli.report(e) }
  rotor = Rotor.new(Polygon { sides: options.sides, side_length: options.guide }, options.rounding)
  Console.print(
    "Rotor: {rotor.corner_count()} corners, {rotor.extent(0.0).to_fixed(3)} mm from its center"
  )
  wander = motion.wander(motion.solve_turn(rotor))
  Console.print("Center: wanders up to {wander.to_fixed(3)} mm from the middle")
  0
}
