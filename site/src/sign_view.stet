// The one huge answer.
import icons { Icon }
import ./desk
import ./signs { Headline, Tone }

pub view BigSign() {
  <section class="sign tone-{desk.sign.tone.name}" role="status" aria-label="Answer">
    <header>
      <p class="lead"><ToneIcon tone={desk.sign.tone}/>{desk.sign.lead}</p>
      if desk.answer.machine() is some(id) {
        <p class="subject"><strong>{desk.machines[id].name}</strong>" {desk.machines[id].tag}"</p>
      }
    </header>
    // The key makes the headline jump for each answer, even when two in a row are the same.
    <div class="face" key={desk.answer_count}>
      <p class="headline" style.--letters={width_in_letters(desk.sign.headline)}>
        match desk.sign.headline {
          :rack(rack, slot) => {
            <span><small>"Rack "</small>{rack}</span>
            <span><small>" Slot "</small>{slot}</span>
          }
          :cart(number) => <span><small>"Cart "</small>"{number}"</span>
          :words(words) => <span class="words">{words}</span>
        }
      </p>
    </div>
    <p class="note">{desk.sign.note}</p>
  </section>
}

// Roughly how wide a headline is, so that a long rack name shrinks to fit.
fn width_in_letters(headline: Headline) -> Int {
  label_width = 2
  match headline {
    :rack(rack, slot) => rack.char_count() + slot.char_count() + 2 * label_width
    :cart(number) => "{number}".size + label_width
    :words(words) => words.char_count()
  }
}

view ToneIcon(tone: Tone) {
  match tone {
    :plain => <Icon name={icons.truck}/>
    :go => <Icon name={icons.server}/>
    :park => <Icon name={icons.square_parking}/>
    :stop => <Icon name={icons.octagon_x}/>
    :running => <Icon name={icons.power}/>
    :damage => <Icon name={icons.triangle_alert}/>
    :loss => <Icon name={icons.package_x}/>
  }
}
