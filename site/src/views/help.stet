import widgets/dialog
import widgets/shortcuts
import ../calf/learning { max_questions }
import ../calf/question { Question }
import ../keys
import ../rules/water { Water }
import ./die { Die }
import ./words

pub view Help(on.close) {
  <dialog.Dialog aria-label="How to play" on.close={on.close()}>
    <h2 tabindex="-1" autofocus>"How to hunt"</h2>
    <div class="example">
      for place, face in [5, 2, 5, 6, 1, 5] key place { <Die face={face} is_held={face == 5}/> }
      <span>"Three 5s make a wave of 15."</span>
    </div>
    <ul>
      <li>
        <b>"Matching dice add up to a wave."</b>
        " Fish on a ledge that's no higher are in reach, and turn gold."
      </li>
      <li>
        <b>"Enough alike tip the floe,"</b>
        " even 1s, and put every fish in reach. That takes four on thin ice, and five on thick."
      </li>
      <li>
        <b>"Keep one number and roll the rest,"</b>
        " up to three times. You can switch numbers between rolls."
      </li>
      <li>
        <b>"A risky roll has to add a match,"</b>
        " or you catch nothing. To stop, send your best wave."
      </li>
    </ul>
    <h2>"The four waters"</h2>
    <ul id="twists">
      for water in Water.all { <li><b>"The {water.title}."</b> " {words.twist(water)}"</li> }
    </ul>
    <p>
      "A set is every die that shows its number, so at a reef it can grow too tall. Then it tips"
      " nothing, but the hunt goes on, and you can switch numbers. New game offers each water."
    </p>
    <h2>"How the calf learns"</h2>
    <p>
      "Every roll and every send is a lesson. The calf sees what you chose, and not whether it paid"
      " off. It finds the small tree that repeats most of your choices, from up to {max_questions} of"
      " these questions. An exception uses up a question, or is ignored."
    </p>
    <ul class="questions">
      for question in Question.all { <li>{question.text}</li> }
    </ul>
    <h2>"Teaching again"</h2>
    <p id="teaching-again">
      "Open one of your hunts on the scorecard to teach again from there. Your earlier hunts stay,"
      " and the calf forgets the rest. You keep your best score."
    </p>
    <h2>"Keys"</h2>
    <p>"Press " <kbd>"1"</kbd> " to " <kbd>"6"</kbd> " to pick the dice that show that number."</p>
    <shortcuts.Sheet commands={keys.letter_commands}/>
    <footer><button on.click={on.close()}>"Close"</button></footer>
  </dialog.Dialog>
}
