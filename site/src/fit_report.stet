// Follows one tank through each doorway and corner and into the cellar, upright and on its side.
import icons { Icon }
import widgets/tabs
import ../../share/cellar { Cellar, Opening }
import ../../share/fit { Pose, Room }
import ../../share/measures { TankSize }
import ./fit_words {
  added_under_ceiling, at_ceiling, at_place, on_skates, pose_label, what_it_needs,
}
import ./passage_drawings { CeilingDrawing, CornerDrawing, DoorwayDrawing }
import ./verdict { VerdictNote }
import ./words { mm }

pub view FitReport(size: TankSize, cellar: Cellar) {
  var chosen: Pose? = none
  live best = if fit.verdict(size, cellar) is :goes_in(pose) { pose } else { Pose.upright }
  live shown = @chosen else @best

  <VerdictNote size={size} cellar={cellar}/>
  <tabs.Tabs
    id="pose"
    aria-label="How it travels"
    items={Pose.all}
    selected={@shown}
    on.select={@chosen = value}
  >
    view label(pose) { "{pose_label(pose)}" }
  </tabs.Tabs>
  <tabs.Panel id="pose" class="stack">
    <p class="muted needs">{what_it_needs(size, @shown, cellar)}</p>
    <Checkpoints size={size} pose={@shown} cellar={cellar}/>
  </tabs.Panel>
}

// A huge gate is cropped, so that it doesn't shrink the tank in every picture.
fn span_for(size: TankSize, cellar: Cellar) -> Int {
  top = max(fit.reach(size, :upright, cellar), fit.reach(size, :on_side, cellar))
  openings = cellar.way_in.map(it => extent(it.opening)) + [Int(cellar.ceiling)]
  (openings.max() else top).clamp(top, top * 2) * 9 / 8
}

fn extent(opening: Opening) -> Int {
  match opening {
    :doorway(doorway) => max(doorway.width, doorway.height)
    // This leaves room for some of the inner wall.
    :corner(corner) => max(corner.width_before, corner.width_after) * 5 / 4
  }
}

fn figures_of(opening: Opening) -> Text {
  match opening {
    :doorway(doorway) => "{doorway.width.with_commas()} × {mm(doorway.height)}"
    :corner(corner) => {
      widths = "{corner.width_before.with_commas()} then {mm(corner.width_after)} wide"
      if corner.headroom is some(headroom) { "{widths}, {mm(headroom)} high" } else { widths }
    }
  }
}

pub view Checkpoints(size: TankSize, pose: Pose, cellar: Cellar) {
  (span, skates) = (span_for(size, cellar), cellar.skates_height())

  <ol class="checkpoints">
    for i, place in cellar.way_in key i {
      is_outdoors = place.opening is :corner(turn) and turn.headroom is none
      <Checkpoint
        name={place.name}
        measures={figures_of(place.opening)}
        added={if is_outdoors { none } else { on_skates(skates) }}
        room={fit.room_at(size, pose, skates, place.opening)}
        finding={at_place(size, pose, skates, place.opening)}
      >
        match place.opening {
          :doorway(doorway) => <DoorwayDrawing
            size={size}
            pose={pose}
            skates={skates}
            doorway={doorway}
            span={span}
          />
          :corner(corner) => <CornerDrawing size={size} pose={pose} corner={corner} span={span}/>
        }
      </Checkpoint>
    }
    <Checkpoint
      name="Ceiling"
      measures="{mm(cellar.ceiling)} high"
      added={added_under_ceiling(size, pose, cellar)}
      room={fit.ceiling_room(size, pose, cellar)}
      finding={at_ceiling(size, pose, cellar)}
    >
      <CeilingDrawing size={size} pose={pose} cellar={cellar} span={span}/>
    </Checkpoint>
  </ol>
}

view Checkpoint(
  name: Str,
  measures: Str,
  added: Text?,
  room: Room,
  finding: Str,
  children: view(),
) {
  <li class={if room.passes { "passes" } else { "stopped" }} class.tight={room.is_tight}>
    children()
    <h3>{name}</h3>
    <p class="muted">{measures}</p>
    if added is some(words) { <p class="added">{words}</p> }
    <p class="finding">
      <Icon name={if room.passes { icons.check } else { icons.x }}/><span>{finding}</span>
    </p>
  </li>
}
