// Lets the designer open a study of her own, or go back to the sample.
import browser
import uploads { DropZone, FileButton }
import widgets/dialog { Dialog }
import ../dashboard
import ../sample

// This is some 10,000 attempts, and leaves room to spare in the tab's storage.
const max_file_size = 1_000_000

pub const example = """
  Study: Corner shop
  Menu:
    Food
      Pears
    Offers
  Task: Buy pears
  Prompt: You'd like some pears.
  Answer: Food > Pears
  Attempt: Ann | New | Offers > .. > Food > Pears | chose
  Attempt: Bo | Regular | Food | gave up
  """

pub view OpenDialog(on.close) {
  var complaint: Text? = none

  action open(files: List<File>) {
    restart if running

    file = files.first() else return
    if Files.size(file) > max_file_size {
      @complaint = "That file is over 1 MB, which is more than this page can show."
      return
    }

    text = await Files.read_text(file) else {
      @complaint = "That file isn't plain text."
      return
    }

    dashboard.open_study(text) catch problem {
      @complaint = problem.describe()
      return
    }

    await on.close()
  }

  <Dialog aria-label="Open a study" class="stack" on.close={on.close()}>
    <h2>"Open a study"</h2>
    <p>
      "A study is a text file like this one. In a path, " <code>".."</code> " is a click on Back, "
      "and a task can have several Answer lines. The file never leaves your browser."
    </p>
    <pre>{example}</pre>
    <DropZone class="row drop" on.files={open(value)}>
      <FileButton class="primary" multiple={false} on.files={open(value)}>
        "Choose a file"
      </FileButton>
      <span class="muted">"or drop one here"</span>
    </DropZone>
    if @complaint is some(message) { <p class="alert danger" role="alert">{message}</p> }
    <footer class="row">
      <button on.click={Files.download(File([sample.text], "sprig-study.txt"))}>
        "Download the sample"
      </button>
      if not dashboard.is_sample {
        <button
          on.click={
            dashboard.open_sample()
            on.close()
          }
        >
          "Show the sample"
        </button>
      }
      <button class="ghost end" on.click={on.close()}>"Close"</button>
    </footer>
  </Dialog>
}
