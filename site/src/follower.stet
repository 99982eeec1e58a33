// The part of the panel that follows one parcel.
import icons { Icon }
import ./journey { Journey }
import ./session
import ./wording { in_seconds }

pub view Follower() {
  <section class="follower">
    <div class="row">
      <button on.click={session.follow_a_parcel()}>
        <Icon name={icons.footprints}/>
        "Follow a parcel"
      </button>
      if session.world.tracking is not :off {
        <button class="ghost" on.click={session.stop_following()}>"Stop following"</button>
      }
    </div>
    <p>
      match session.world.tracking {
        :off => "See how far one wanders on its way."
        :awaited(none) => "Waiting for a source to make one…"
        :awaited(some(color)) => "Waiting for a source of {color.name} to make one…"
        :following(journey) => "{report(journey)}"
      }
    </p>
  </section>
}

fn report(journey: Journey) -> Text {
  links = journey.crossings.with_noun("link", "links")
  time = "{in_seconds(journey.ticks)} seconds"
  so_far = match journey.place {
    :delivered => "Delivered after crossing {links} in {time}."
    else => "This {journey.color.name} parcel has crossed {links} in {time}."
  }

  match journey.shortest {
    some(shortest) => "{so_far} When it set out, the shortest way was {shortest}."
    none => "{so_far} It set out with no way to a sink."
  }
}
