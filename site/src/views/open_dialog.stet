// Lets the designer open a study of her own or a later round, or go back to the sample.
import browser
import uploads { DropZone, FileButton }
import widgets/dialog { Dialog }
import ../file_actions
import ../rounds
import ../sample

// This is some 10,000 attempts, and leaves room to spare in the tab's storage.
const max_file_size = 1_000_000

pub const example = """
  Study: Corner shop
  Menu:
    Food
      Pears
    Offers
  Task: Buy pears
  Prompt: You'd like some pears.
  Answer: Food > Pears
  Attempt: Ann | New | Offers > .. > Food > Pears | chose
  Attempt: Bo | Regular | Food | gave up
  """

pub view OpenDialog(is_later_round: Bool, on.close) {
  var complaint: Text? = none
  live title: Str = if is_later_round { "Compare with a later round" } else { "Open a study" }

  action open(files: List<File>) {
    restart if running

    file = files.first() else return
    if Files.size(file) > max_file_size {
      @complaint = "That file is over 1 MB, which is more than this page can show."
      return
    }

    text = await Files.read_text(file) else {
      @complaint = "That file isn't plain text."
      return
    }

    (if is_later_round {
      file_actions.open_later_round(text)
    } else {
      file_actions.open_study(text)
    }) catch problem {
      @complaint = problem.describe()
      return
    }

    if is_later_round { focus_comparison() }
    await on.close()
  }

  <Dialog aria-label={@title} class="stack" on.close={on.close()}>
    <h2>{@title}</h2>
    if is_later_round {
      <p>"“{rounds.before.name}” is Before, and the study that you open here will be After."</p>
      if rounds.is_sample_before {
        <button
          class="second-round"
          on.click={
            file_actions.open_later_sample()
            focus_comparison()
            on.close()
          }
        >
          "Use the sample's second round"
        </button>
      }
    } else if rounds.both is not none {
      <p>"This ends the comparison, and closes both rounds."</p>
    }
    <p>
      "A study is a text file like this one. In a path, " <code>".."</code> " is a click on Back, "
      "and a task can have several Answer lines. The file never leaves your browser."
    </p>
    <pre>{example}</pre>
    <DropZone class="row drop" on.files={open(value)}>
      <FileButton class="primary" multiple={false} on.files={open(value)}>
        "Choose a file"
      </FileButton>
      <span class="muted">"or drop one here"</span>
    </DropZone>
    if @complaint is some(message) { <p class="alert danger" role="alert">{message}</p> }
    <footer class="row">
      <button on.click={Files.download(File([sample.text], "sprig-study.txt"))}>
        "Download the sample"
      </button>
      if not is_later_round and not rounds.is_sample_alone {
        <button
          on.click={
            file_actions.open_sample()
            on.close()
          }
        >
          "Show the sample"
        </button>
      }
      <button class="ghost end" on.click={on.close()}>"Close"</button>
    </footer>
  </Dialog>
}

// The button that opened the dialog goes once there's a later round.
fn focus_comparison() { Window.focus_match("[role=tab][aria-selected=true]", 0) }
