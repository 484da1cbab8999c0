// The keyboard's shortcuts, and the dialog that lists them under the rules.
import widgets/dialog
import widgets/shortcuts { Command }
import ./hand
import ./playback
import ./session

type Deed = play | step | restart | undo | follow | seed | wall | erase | help

const commands: List<Command<Deed>> = [
  Command { id: :play, label: "Play or pause", keys: "p" },
  Command { id: :step, label: "Lay one generation", keys: "n" },
  Command { id: :restart, label: "Start over", keys: "r" },
  Command { id: :undo, label: "Undo", keys: "mod+z" },
  Command { id: :follow, label: "Show the whole figure", keys: "f" },
  Command { id: :seed, label: "Plant seeds", keys: "s" },
  Command { id: :wall, label: "Build walls", keys: "w" },
  Command { id: :erase, label: "Erase walls", keys: "e" },
  Command { id: :help, label: "How it works", keys: "?" },
]

var listener = shortcuts.Listener()
var is_open = false

pub fn press_key(event: KeyEvent) {
  deed = @listener.press(event, commands) else return
  match deed {
    :play => playback.toggle()
    :step => session.step()
    :restart => session.restart()
    :undo => session.undo()
    :follow => session.follow_figure()
    :seed => hand.pick(:seed)
    :wall => hand.pick(:wall)
    :erase => hand.pick(:erase)
    :help => @is_open = true
  }
}

pub view Help() {
  <button class="ghost small" on.click={@is_open = true}>"How it works"</button>
  if @is_open {
    <dialog.Dialog aria-label="How it works" on.close={@is_open = false}>
      <div class="stack">
        // With the focus on Close, a short window would open scrolled to the end.
        <h2 tabindex="-1" autofocus>"How it works"</h2>
        <p>
          "In each generation, a copy of the piece is laid at every marked end that nothing else touches. The copy's root, which is ringed on the pad, goes on the end, and it faces the way that the end points."
        </p>
        <p>
          "All the ends are judged together, so each symmetry that's named over the figure lasts until a rival or a wall upsets it. Only those that the figure has had since generation 1 are named, so one that comes later isn't named. Copies are never flipped over, so a mirror needs a piece whose left side is the image of its right. A generation is only laid if the box has enough pieces for all of it."
        </p>
        <p>
          "The skyline counts each generation's births. Point at a repeat, or at a bar, to see those generations in the figure."
        </p>
        <p>
          "Each seed that you plant is a family, with its own number and count. Going back leaves later seeds in their own generations, in dashed rings. One isn't laid if a piece gets to its point first, and the earliest come sooner if no end is free. Starting over or changing the piece moves them all to the start. A wall takes away any seed that it's drawn over."
        </p>
        <p>
          "Erase takes away the whole of the wall that you click, bends and all. One that begins just where the one before it ended is part of it. If the wall had stopped anything, the figure goes back to just before it did. The seeds that it took don't come back."
        </p>
        <p>
          "Keep puts the experiment in a notebook in this browser, and Copy link gives an address that holds all of it. Either one opens paused, and Undo brings back the table that you had. The page says so if that leaves your earlier figure out of the notebook. A reload brings back a figure of your own, or a gallery figure that you've changed. If two tabs each have one, the later change wins."
        </p>
        <p>
          "Compare, in the notebook, draws an entry's births as a line over the skyline, and names the first generation in which they differ from the table's. The buttons over the skyline copy each generation's births or total, or download them with each family's births."
        </p>
        <p>
          "With the keyboard, Tab to the figure. The arrows move it, + and − zoom, and Enter plants a seed in the middle, or begins, ends or erases a wall there. On the skyline, the arrows pick a bar and Enter goes back to it."
        </p>
        <shortcuts.Sheet commands={commands}/>
        <button on.click={@is_open = false}>"Close"</button>
      </div>
    </dialog.Dialog>
  }
}
