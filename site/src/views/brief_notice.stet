// Words that go by themselves, as a toast's do. Their view draws them in its flow, where they cover
// nothing.
pub helper brief_notice() {
  pub var words: Text? = none

  pub action show(text: Text) {
    restart if running

    @words = text
    await sleep(5s)
    @words = none
  }
}

pub view BriefNotice(notice: brief_notice) {
  if notice.words is some(words) { <p class="problem" role="alert">{words}</p> }
}
