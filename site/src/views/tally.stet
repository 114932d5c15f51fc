import ../records

pub view Tally() {
  <p id="tally" class="muted">
    "{records.filled_count.with_noun("commission", "commissions")} filled, "
    "{records.at_par_count} at par or better."
  </p>
}
