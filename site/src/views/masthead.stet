import icons { Icon }
import ../game
import ../hand
import ../rules/report { full_kiln }
import ../words { dollars }
import ./books { Books }
import ./help { Help }

pub view Masthead() {
  var shows_books = false
  var shows_help = false

  <header>
    <img src="/icon.svg" alt="" width="38" height="38"/>
    <hgroup>
      <h1>"One Full Kiln"</h1>
      <p>"A firing takes a week’s wood, whether it holds six mugs or sixty."</p>
    </hgroup>
    <dl>
      <div><dt>"Week"</dt><dd id="week">"{game.studio.week.number}"</dd></div>
      <div>
        <dt>"Cash"</dt>
        <dd id="cash" class.owing={game.studio.cash() < 0}>{dollars(game.studio.cash())}</dd>
      </div>
      <div data-tip="Bring {full_kiln} fine or prize pots out of one firing to win.">
        <dt>"Best firing"</dt>
        <dd id="best">"{game.studio.best_firing()} of {full_kiln}"</dd>
      </div>
    </dl>
    <div class="tools">
      <Tool label="Undo" icon={icons.undo_2} disabled={not game.can_undo} on.click={hand.undo()}/>
      <Tool label="Redo" icon={icons.redo_2} disabled={not game.can_redo} on.click={hand.redo()}/>
      <Tool label="The books" icon={icons.book_open} on.click={@shows_books = true}/>
      <Tool label="How to play" icon={icons.circle_question_mark} on.click={@shows_help = true}/>
    </div>
  </header>
  if @shows_help { <Help on.close={@shows_help = false}/> }
  if @shows_books { <Books on.close={@shows_books = false}/> }
}

view Tool(label: Str, icon: icons.Drawing, ...button) {
  <button class="ghost icon" aria-label={label} data-tip={label} ...><Icon name={icon}/></button>
}
