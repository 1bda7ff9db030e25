// How many of a client's papers are in.
import ../../src/checklist { Progress }

pub fn missing_count(progress: Progress) -> Int { progress.asked - progress.received }

pub fn progress_text(progress: Progress) -> Text {
  if progress.asked == 0 { "No list yet" } else { "{progress.received} of {progress.asked} in" }
}

pub view ProgressBar(progress: Progress) {
  <span class="progress" class.complete={progress.received == progress.asked}>
    if progress.asked > 0 {
      <span class="track">
        <span style.width="{100 * progress.received / progress.asked}%"></span>
      </span>
    }
    {progress_text(progress)}
  </span>
}
