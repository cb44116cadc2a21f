import widgets/dialog { Dialog }
import ./day { most_alarms }
import ./portrait { alarm_penalty, best_bonus, win_points }

pub view Help(on.close) {
  <Dialog class="help" aria-label="How to play" on.close={on.close()}>
    <h2 tabindex="-1" autofocus>"How to play"</h2>
    <dl>
      <dt>"One button"</dt>
      <dd>
        "Hold Space, the big button or the garden itself to spread his feathers. Time slows, and "
        "his energy drains. In the six gardens, each new dive brings back a third of it."
      </dd>
      <dt>"A mirror at his throat"</dt>
      <dd>
        "His feathers throw the sunlight in a narrow fan, and look black from everywhere else. The "
        "fan is red toward the sun and violet away from it. Its faint ghost shows where it would "
        "fall, and only you can see that."
      </dd>
      <dt>"Admirers"</dt>
      <dd>
        "Each has a heart that rides her favorite color. Flare as it crosses her eye until she's "
        "won. The lit dots on her portrait are her good dives."
      </dd>
      <dt>"Worth and marks"</dt>
      <dd>
        "Her portrait says what she's worth, which she gives once, when she's won. That starts at "
        "{win_points + best_bonus} points, and showing her wrong colors wears it down as far as "
        "{win_points}. Each wrong color leaves a mark, a cross in that color, for the rest of the "
        "day."
      </dd>
      <dt>"Rivals"</dt>
      <dd>
        "Any color at all alarms one, and costs {alarm_penalty} points. After {most_alarms} alarms "
        "you're chased off. Nobody can see through the round clumps of leaves, so use them."
      </dd>
      <dt>"Seasons"</dt>
      <dd>
        "A season is seven days in new gardens, which its number decides, so friends can play the "
        "same ones. Dives bring back no energy. What's left carries over, and each night adds two "
        "seconds, up to the three that he begins with. If it runs out, he's worn out and the day is "
        "lost."
      </dd>
      <dd>
        "A lost day ends the season, and starting over goes back to day 1. Its total adds up every "
        "day. Your best for each number is saved when a season ends: most days won, and then most "
        "points. Choosing a garden, pressing Season or reloading abandons it."
      </dd>
      <dt>"A second try"</dt>
      <dd>
        "Once in each season, you can try the day that you lost again. He stays the night, which "
        "adds two seconds of energy, and has the same garden from dawn. Nothing that he has scored "
        "is taken back, so admirers who are won stay won, and old alarms still cost their points."
      </dd>
      <dd>
        "It takes {most_alarms} new alarms to chase him off, and an unfinished courtship starts "
        "afresh. A day won this way leads on as usual, but earns just one star. The next loss ends "
        "the season for good."
      </dd>
    </dl>
    <button on.click={on.close()}>"Close"</button>
  </Dialog>
}
