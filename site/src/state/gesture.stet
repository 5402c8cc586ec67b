// What a pointer that's down on the field is doing. The board isn't changed until it's lifted.
import ../rules/cast { Figure }
import ../rules/pitch { Point }
import ../rules/plan { Spot }

// A press this close to a figure picks up the nearest.
pub const grab_radius = 2.4

// A stroke from a teammate redraws their run, and one from the grass adds a leg to it.
pub data Stroke { is_new_leg: Bool, points: List<Point> }

// The figure keeps its `offset` from the pointer. `to` is none until the pointer has really moved.
pub data Drag { figure: Figure, pressed: Point, offset: Point, to: Spot? = none }

pub type Gesture = stroke(Stroke) | drag(Drag)

pub var held: Gesture? = none

// The pointer that began it. Any other, such as a second finger or a palm, is ignored.
var owner = 0

pub live is_under_way = @held is not none

pub fn ignores(pointer: Int) -> Bool { @is_under_way and pointer != @owner }

pub fn begin(pointer: Int, take begun: Gesture) {
  @owner = pointer
  @held = begun
}

pub fn update(take moved: Gesture) { @held = moved }

pub fn drop() { @held = none }
