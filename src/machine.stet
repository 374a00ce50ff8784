// Draws the guide and the turning rotor, in millimeters. `pixel` is the size of one on the screen,
// which keeps lines equally thin at any magnification.
import ./job { Job }
import ./motion { Pose }
import ./rotor { Rotor }
import ./svg { number, pair }
import ./tip { Tip }

pub const center_color = "#ff7ad9"
pub const contact_color = "#2fd67b"
pub const edge_color = "#ffffff"
const guide_color = "#66758a"
const rotor_color = "#4aa3ff"

// The poses that a viewer joins with straight moves. The center goes round once for each corner,
// and takes over 20 moves to stay within a pixel of its path in the close-up. With many corners the
// frames are too few for that, so it has every step.
fn drawn_poses(job: Job) -> List<Pose> {
  frames_per_lap = svg.frames_per_turn / job.rotor.corner_count()
  stride = if frames_per_lap > 20 { svg.steps_per_frame } else { 1 }
  List.filled_by(motion.steps_per_turn / stride + 1, index => job.poses[index * stride])
}

// The guide goes under the cells, so that it can't hide a cut outside the hole.
pub fn guide_frame(job: Job) -> Text {
  guide = job.rotor.guide
  outer = guide.grown(0.1 * guide.inradius())
  """
    <path fill="{guide_color}" fill-rule="evenodd" d="{svg.outline(outer.corners())}{svg.outline(guide.corners())}"/>
    """
}

// Outlines the guide, and with dashes, a hole that's smaller.
pub fn outlines(job: Job, pixel: F64) -> Text {
  var lines = "<path d=\"{svg.outline(job.rotor.guide.corners())}\"/>"
  if job.hole != job.rotor.guide {
    lines.add(
      "<path stroke-dasharray=\"{number(5.0 * pixel)}\" d=\"{svg.outline(job.hole.corners())}\"/>"
    )
  }

  "<g fill=\"none\" stroke=\"{guide_color}\" stroke-width=\"{number(pixel)}\">{lines}</g>"
}

// The path of the rotor's center, with a dot that runs along it.
pub fn center_path(job: Job, pixel: F64) -> Text {
  centers = drawn_poses(job).map(pose => pose.center)

  // The center has been all the way round once the next corner takes the first one's place.
  lap = job.poses[..=motion.steps_per_turn / job.rotor.corner_count()].map(pose => pose.center)
  """
    <path fill="none" stroke="{center_color}" stroke-width="{number(1.5 * pixel)}" d="{svg.outline(lap)}"/>
    <circle r="{number(4.0 * pixel)}" fill="{center_color}" transform="translate({pair(centers[0])})">{svg.follow(centers)}</circle>
    """
}

// The path data of the rotor, with its center on the origin.
pub fn rotor_outline(rotor: Rotor) -> Text {
  var path = "M{pair(rotor.arcs[0].start())}"
  for arc in rotor.arcs {
    radius = number(arc.radius)
    if arc.radius > 0.0 { path.add("A{radius} {radius} 0 0 1 {pair(arc.end())}") }
  }

  path + "Z"
}

// The rotor with its cutting edges, turning as its center wanders.
pub fn rotor(job: Job, tips: [Tip], pixel: F64) -> Text {
  poses = drawn_poses(job)
  start = poses[0]
  var edges = ""
  for tip in tips {
    at = tip.point()
    edges.add(
      "<path d=\"M0 0L{pair(at)}\"/><circle r=\"{number(2.5 * pixel)}\" transform=\"translate({pair(at)})\"/>"
    )
  }

  """
    <g transform="translate({pair(start.center)})">{svg.follow(poses.map(pose => pose.center))}
    <g transform="rotate({number(start.heading.to_degrees())})">{svg.spin(start.heading, job.poses[motion.steps_per_turn].heading)}
    <path fill="{rotor_color}" fill-opacity="0.2" stroke="{rotor_color}" stroke-width="{number(2.0 * pixel)}" stroke-linejoin="round" d="{rotor_outline(job.rotor)}"/>
    <g fill="{edge_color}" stroke="{edge_color}" stroke-width="{number(2.0 * pixel)}">{edges}</g>
    </g></g>
    """
}

// A ring on each side of the guide, where the rotor is touching it.
pub fn contacts(job: Job, pixel: F64) -> Text {
  poses = drawn_poses(job)
  var rings = ""
  for angle in job.rotor.guide.side_angles() {
    points = poses.map(pose => pose.place(job.rotor.point_facing(angle - pose.heading)))
    rings.add(
      "<circle r=\"{number(6.0 * pixel)}\" transform=\"translate({pair(points[0])})\">{svg.follow(points)}</circle>\n"
    )
  }

  "<g fill=\"none\" stroke=\"{contact_color}\" stroke-width=\"{number(2.5 * pixel)}\">\n{rings}</g>"
}
