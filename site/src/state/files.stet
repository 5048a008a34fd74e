// A map as a file, to keep or to send to someone.
import browser
import json
import widgets/toasts
import ../chart/chart { Chart }
import ../words/names { chart_name }
import ./desk

// The largest map that the page can draw takes a fraction of this.
const most_bytes = 200_000

pub fn download() {
  Files.download(File([json.encode(desk.chart)], "{chart_name(desk.chart)}.json"))
}

pub action open(file: File) {
  queue if running

  text = if Files.size(file) <= most_bytes { await Files.read_text(file) } else { none }
  if json.try_decode<Chart>(text else "") is some(chart) {
    desk.add_chart(chart)
  } else {
    toasts.show("That file isn't a map that was downloaded from this page.", kind: :error)
  }
}
