// Words the replies to the requests that aren't queries.
import ./characters { labels }
import ./pictures
import ./reply { Reply, indented }
import ./review { Preview }
import ./survey { Shortlist }

pub const nothing_saved = "OK nothing saved\n"
pub const bye = "OK bye\n"

pub fn saved(shortlist: Shortlist) -> Text {
  claim result == indented(survey.warnings(shortlist)) + "OK saved\n"

  var answer = Reply()
  answer.add_all(survey.warnings(shortlist))
  answer.finish("OK saved")
}

pub fn previewed(preview: Preview, is_repeated: Bool) -> Text {
  claim result.starts_with(indented(pictures.before_and_after(preview)))
  claim result.contains(indented(survey.warnings(preview.shortlist)))
  claim result.ends_with("; confirm or cancel\n")

  var answer = Reply()
  answer.add_all(pictures.before_and_after(preview))
  if not preview.left_alone.is_empty() {
    answer.add("detached, so left alone: {labels(preview.left_alone)}")
  }

  answer.add_all(survey.warnings(preview.shortlist))
  if is_repeated {
    answer.add("the font has been edited since the last preview")
  }

  count = preview.changes.size.with_noun("character", "characters")
  answer.finish("PREVIEW {count} would change; confirm or cancel")
}
