import ./art/stage { Stage }
import ./rules/deeds { Step }
import ./rules/morning { Morning }

var lived = Morning()

view Page() {
  <main class="light">
    <button
      disabled={@lived.now().is_over()}
      on.click={_ = @lived.attempt(Step { deed: :wait, place: :home })}
    >
      "Wait a minute"
    </button>
    <Stage lived={@lived}/>
  </main>
}
