import widgets/tabs
import ../game
import ../rules/clues { Clue }
import ../saving
import ./autopilot { StopNotice }
import ./diary { Diary }
import ./here { Here }
import ./notebook { Notebook }

type Leaf = morning | notebook

pub view SidePanel() {
  var leaf = Leaf.morning

  // What happens when the clock moves is told at the top of the diary.
  task show_latest {
    restart on game.now.minute

    @leaf = :morning
    Window.scroll("reading", 0, 0)
  }

  <aside class="side-panel">
    <tabs.Tabs
      id="leaves"
      aria-label="Pages"
      items={Leaf.all}
      selected={@leaf}
      on.select={@leaf = value}
    >
      view label(tab) {
        match tab {
          :morning => "This morning"
          :notebook => "Notebook · {saving.knowledge.clues.size} of {Clue.all.size}"
        }
      }
    </tabs.Tabs>
    <div id="reading" key={@leaf.name}>
      for i, report in game.fresh_stops key i { <StopNotice report={report}/> }
      <tabs.Panel id="leaves">
        match @leaf {
          :morning => {
            <Here/>
            <Diary/>
          }
          :notebook => <Notebook/>
        }
      </tabs.Panel>
    </div>
  </aside>
}
