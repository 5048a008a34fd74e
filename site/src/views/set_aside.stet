import ../state/set_aside

pub view SetAsideNotice() {
  if set_aside.has_any {
    <div class="alert warning" role="alert">
      <span>"Some saved maps couldn't be read, and have been set aside."</span>
      <button on.click={set_aside.recover()}>"Recover maps"</button>
      <button on.click={set_aside.download_and_remove()}>"Download and dismiss"</button>
    </div>
  }
}
