// What you've found out, under the question that it answers.
import ../game
import ../rules/clues { Clue, Question }

pub view Notebook() {
  <div class="notebook">
    for question in Question.all {
      known = question.clues().filter(clue => game.knowledge.clues.has(clue))
      <section>
        <h3>{question.text}<small>"{known.size} of {question.clues().size}"</small></h3>
        <ul>
          for clue in known { <li><b>"{clue.title}. "</b>{clues.note(clue)}</li> }
        </ul>
        if game.knowledge.next_lead(question) is some(lead) { <Hint key={lead.name} lead={lead}/> }
      </section>
    }
  </div>
}

view Hint(lead: Clue) {
  <details>
    <summary aria-label="Hint: {lead.question.text}">"Hint"</summary>
    <p>{clues.hint(lead)}</p>
  </details>
}
