// A drawing of a building that shows the state of its roof, its tar and its logs.
import ../rules/museum { Building, Shape, Trade }
import ../rules/wear { Grade }

const width = 80
const ground = 62

// A log building's measures, seen from the corner between a gable and a long wall.
data Frame { gable: Int, length: Int, wall: Int, rise: Int, stilts: Int }

table frame_of(shape: Shape) -> Frame {
  :farmhouse  => Frame { gable: 26, length: 36, wall: 20, rise: 14, stilts: 2 }
  :storehouse => Frame { gable: 24, length: 18, wall: 27, rise: 12, stilts: 7 }
  :barn       => Frame { gable: 28, length: 42, wall: 17, rise: 17, stilts: 2 }
  :mill       => Frame { gable: 20, length: 22, wall: 17, rise: 12, stilts: 7 }
  else        => Frame { gable: 22, length: 24, wall: 15, rise: 12, stilts: 2 }
}

fn Frame.left(self) -> Int { (width - @gable - @length) / 2 }
fn Frame.peak(self) -> Int { @left() + @gable / 2 }
fn Frame.corner(self) -> Int { @left() + @gable }
fn Frame.right(self) -> Int { @corner() + @length }
fn Frame.floor(self) -> Int { ground - @stilts }
fn Frame.eave(self) -> Int { @floor() - @wall }
fn Frame.ridge(self) -> Int { @eave() - @rise }

fn worst(building: Building, trade: Trade) -> Grade? {
  parts = building.parts.filter(part => part.trade == trade)
  wear.grade(try parts.map(part => part.condition).min())
}

pub view Picture(building: Building, has_scaffold: Bool = false) {
  turf = worst(building, :turf)
  timber = worst(building, :timber)
  frame = frame_of(building.shape)
  is_church = building.shape == :church

  <svg
    class="picture"
    viewBox="0 0 {width} 68"
    aria-hidden="true"
    data-turf={turf}
    data-tar={worst(building, :tar)}
    data-timber={timber}
  >
    <ellipse class="shadow" cx="41" cy={ground} rx={frame.right() - 35} ry="3.5"/>
    <g class="body">
      if is_church {
        <StaveChurch/>
      } else {
        <Walls frame={frame} shape={building.shape} is_rotting={timber is some(:poor | :critical)}/>
        <Roof frame={frame} turf={turf}/>
      }
    </g>
    if has_scaffold and is_church {
      <Scaffold left={14} right={66} top={16}/>
    } else if has_scaffold {
      <Scaffold left={frame.left() - 3} right={frame.right() + 3} top={frame.ridge() + 1}/>
    }
    if building.parts.any(wear.is_critical) {
      <g class="alarm" transform="translate({frame.left() + 2} {frame.ridge() - 4})">
        <circle r="6"/>
        <path d="M0 -3v3.2M0 3v0.1"/>
      </g>
    }
  </svg>
}

view Walls(frame: Frame, shape: Shape, is_rotting: Bool) {
  (left, corner, right) = (frame.left(), frame.corner(), frame.right())
  (floor, eave) = (frame.floor(), frame.eave())

  for x in [left + 1, corner - 2, right - 5] {
    <rect class="stone" x={x} y={floor} width="4" height={frame.stilts}/>
  }
  <path
    class="wall"
    d="M{left} {floor}V{eave}L{frame.peak()} {frame.ridge()}L{corner} {eave}H{right}V{floor}Z"
  />
  <rect class="shade" x={corner} y={eave} width={frame.length} height={frame.wall}/>
  for y in eave + 2..floor by 3 { <path class="seam" d="M{left - 1} {y}H{right + 1}"/> }
  <rect class="opening" x={frame.peak() - 3} y={floor - 11} width="6" height="11" rx="1"/>
  match shape {
    :farmhouse => {
      <rect class="stone" x={corner + 10} y={frame.ridge() - 6} width="5" height="12"/>
      for x in [corner + 7, corner + 22] {
        <rect class="window" x={x} y={floor - 13} width="7" height="6"/>
      }
    }
    :storehouse => <path class="gallery" d="M{left - 2} {eave + 7}H{right + 2}v6H{left - 2}Z"/>
    :barn => <rect class="opening" x={corner + 15} y={floor - 12} width="13" height="12"/>
    :mill => <path
      class="wheel"
      transform="translate({right - 5} {floor - 2})"
      d="M-8 0a8 8 0 1 0 16 0a8 8 0 1 0 -16 0h16M-4 -7L4 7M4 -7L-4 7"
    />
    else => {}
  }
  if is_rotting {
    <path
      class="rot"
      d="M{corner - 6} {floor}l2 -7l4 2l3 -8l3 7l4 -2l3 8ZM{left} {floor}v-9l3 3l3 6Z"
    />
  }
}

view Roof(frame: Frame, turf: Grade?) {
  (peak, ridge, eave) = (frame.peak(), frame.ridge() - 1, frame.eave() + 2)
  middle = peak + frame.length / 2
  sag = match turf {
    some(:critical) => 8
    some(:poor) => 3
    else => -2
  }

  <path
    class="roof"
    d="M{peak} {ridge}Q{middle} {ridge + sag} {peak + frame.length + 3} {ridge}L{frame.right() + 4} {eave}H{frame.corner() + 2}Z"
  />
  <g transform="translate({middle + 8} {ridge + 8})">
    match turf {
      some(:sound) => {
        <path class="grass" d="M-13 -8l-1 -3m3 3l1 -4m9 3l-1 -3m3 3l1 -3"/>
        <path class="flowers" d="M-7 -3h0.1M-1 3h0.1M2 -4h0.1M7 2h0.1"/>
      }
      some(:worn) => <ellipse class="bare" rx="4" ry="2"/>
      some(:poor) => <path class="bare" d="M-7 -3l7 -1l5 2l4 6l-7 -1l-5 1Z"/>
      some(:critical) => {
        <path class="opening" d="M-8 -3l6 1l6 -1l5 8l-7 -1l-5 1Z"/>
        <path class="rafters" d="M-5 -3l5 7M0 -3l5 7"/>
      }
      none => {}
    }
  </g>
  <path
    class="boards"
    d="M{frame.left() - 3} {eave}L{peak + 2} {ridge - 2}M{peak - 2} {ridge - 2}L{frame.corner() + 3} {eave}"
  />
}

view StaveChurch() {
  <path class="wall" d="M17 62V48h9V32h9V16h10v16h9v16h9v14Z"/>
  <path
    class="seam"
    d="M22 52v10M27 52v10M32 52v10M48 52v10M53 52v10M58 52v10M31 36v6M37 36v6M43 36v6M49 36v6"
  />
  <path class="roof" d="M11 52l11 -11h36l11 11ZM21 36l9 -11h20l9 11ZM31 20l6 -7l3 -12l3 12l6 7Z"/>
  <path class="shade" d="M40 1l3 12l6 7h-4v5h5l9 11h-5v5h4l11 11h-6v10H40Z"/>
  <path
    class="boards"
    d="M30 25q-5 -1 -6 -7l-2 1M50 25q5 -1 6 -7l2 1M22 41q-5 -1 -6 -6l-2 1M58 41q5 -1 6 -6l2 1M33 53l7 -8l7 8"
  />
  <path class="opening" d="M37 62v-7a3 3 0 0 1 6 0v7Z"/>
}

view Scaffold(left: Int, right: Int, top: Int) {
  middle = (left + right) / 2
  deck = (top + ground) / 2 + 4

  <g class="scaffold">
    <path d="M{left} {ground + 1}V{top}M{middle} {ground + 1}V{top}M{right} {ground + 1}V{top}"/>
    <path d="M{left} {ground}L{middle} {deck}L{right} {ground}"/>
    <path class="deck" d="M{left - 1} {deck}H{right + 1}M{left - 1} {top + 7}H{right + 1}"/>
  </g>
}
