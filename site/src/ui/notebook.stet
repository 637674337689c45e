// What you've found out, under the question that it answers.
import ../rules/clues { Question }
import ../rules/deeds { Deed }
import ../saving

const last_question = "How does it all fit?"

pub view Notebook() {
  <div class="notebook">
    for question in Question.all {
      known = question.clues().filter(clue => saving.knowledge.clues.has(clue))
      <section>
        <h3>{question.text}<small>"{known.size} of {question.clues().size}"</small></h3>
        <ul>
          for clue in known { <li><b>"{clue.title}. "</b>{clues.note(clue)}</li> }
        </ul>
        if saving.knowledge.next_lead(question) is some(lead) {
          <Hint key={lead.name} question={question.text} text={clues.hint(lead)}/>
        }
      </section>
    }
    if Deed.all.all(deed => saving.knowledge.can_think_of(deed)) {
      <section>
        <h3>{last_question}</h3>
        <Hint question={last_question} text={clues.running_order}/>
      </section>
    }
  </div>
}

view Hint(question: Str, text: Str) {
  <details>
    <summary aria-label="Hint: {question}">"Hint"</summary>
    <p>{text}</p>
  </details>
}
