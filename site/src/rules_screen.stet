// How to play, with a round to try things out on. Visitors can use it too.
import router
import ../../share/depths { Depth }
import ../../share/feeding { Feeding }
import ../../share/round { Round }
import ../../share/weather { Snow }
import ../../src/players { Player }
import ./creature_art { Portrait }
import ./feeding_ocean { FeedingOcean }
import ./layout { Layout }
import ./prompt { Prompt }
import ./words

view RulesScreen() at "/how-to-play" in Layout {
  <title>"How to play"</title>
  <header>
    <hgroup>
      <h1>"How to play"</h1>
      <p>
        "Marine snow is the food that sinks through the ocean. Eat the most of it, and you win."
      </p>
    </hgroup>
    // Someone who came from a game or an invitation will want to get back to it.
    if router.arrival is :pushed {
      <button on.click={Nav.back()}>"Got it"</button>
    } else {
      <a class="button" href="/">"Go and play"</a>
    }
  </header>
  <ol class="steps">
    <Step title="Snow falls">
      "Each round begins with a row of flakes. A flake's number is how much food it is."
    </Step>
    <Step title="Choose a depth">
      "Everyone chooses in secret, and the depths stay sealed until the last player has."
    </Step>
    <Step title="The shallowest eats first">
      "Each creature takes one piece. Those at the same depth go in the posted order, which moves on by one each round."
    </Step>
    <Step title="The scraps clump">
      "On the way to the next occupied depth, what's left joins in pairs from the left, and adds up. An odd piece stays alone. So the deep may get a feast, or nothing."
    </Step>
  </ol>
  <div class="card weather">
    <h2>"The weather"</h2>
    <p class="muted">
      "Light snow has one flake for each player, Heavy has two and a Blizzard has three, each with up to three more in all. The longer the row, the more is left for the deep. If it runs onto another line, it still clumps as one row."
    </p>
    <p class="muted">
      "The host chooses one kind for every round, or Changing weather. Then rounds 1 to 3 have each kind once, in an order drawn by lot, and so do rounds 4 to 6, and so on. From the start, the forecast shows everyone each round's kind, but not its flakes."
    </p>
  </div>
  <Practice/>
}

view Step(title: Str, children: view()) {
  <li class="card"><h2>{title}</h2><p class="muted">children()</p></li>
}

table example_row(snow: Snow) -> List<Int> {
  :light    => [3, 7, 2, 4, 4, 1]
  :heavy    => [3, 7, 2, 4, 4, 1, 2, 5, 1]
  :blizzard => [3, 7, 2, 4, 4, 1, 2, 5, 1, 3, 6, 2, 1, 2]
}

const example = Round {
  flakes: example_row(:light),
  order: [:crab, :anglerfish, :jellyfish, :snail],
  depths: [:sunlight, :twilight, :abyss, :abyss],
}

view Practice() {
  var round = example
  var snow = Snow.light
  live feeding = @round.feeding()
  live players = example.order.map(creature => Player {
    creature,
    who: :computer(creature),
    name: creature.nickname,
    is_computer: true,
    is_host: false,
  })

  <div class="with-sidebar">
    <div class="practice">
      <Prompt title={heading(@feeding)} detail={hint(@players, @feeding)}>
        <button disabled={@round.picks.is_empty()} on.click={@round.picks.clear()}>
          "Start over"
        </button>
      </Prompt>
      <FeedingOcean
        feeding={@feeding}
        players={@players}
        can_pick={true}
        on.select={@round.picks.push(value)}
      />
    </div>
    <aside class="card stack">
      <h2>"Move them around"</h2>
      <p class="muted">"They're listed in the posted order."</p>
      for i, creature in example.order key i {
        <div class="row depth-picker">
          <Portrait creature={creature}/>
          <select
            aria-label="{creature.nickname}'s depth"
            value={@round.depths[i]}
            on.change={
              @round.picks.clear()
              @round.depths[i] = value
            }
          >
            for depth in Depth.all {
              <option value={depth.name}>{depth.label}</option>
            }
          </select>
        </div>
      }
      <label>
        "Snow"
        <select
          value={@snow}
          on.change={
            @snow = value
            @round.picks.clear()
            @round.flakes = example_row(value)
          }
        >
          for kind in Snow.all {
            <option value={kind.name}>{kind.label}</option>
          }
        </select>
      </label>
    </aside>
  </div>
}

fn heading(feeding: Feeding) -> Text {
  diver = feeding.next() else return "That's the round"
  "Try it: take a piece for {diver.creature.nickname}"
}

fn hint(players: [Player], feeding: Feeding) -> Text {
  if feeding.next() is none { words.recap(players, feeding) } else { words.what_follows(feeding) }
}
