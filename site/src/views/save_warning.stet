import ../records

pub view SaveWarning() {
  if records.has_failed {
    <p role="alert">"Your score couldn’t be saved on this device."</p>
  }
}
