// The small labels that several screens show.
import ../../share/book_details { Subject }
import ../../src/medians { Grade }

pub view SubjectBadge(subject: Subject) {
  <span class="badge hue-{Int(subject) + 1}">{subject.label}</span>
}

pub view GradeBadge(grade: Grade?) {
  if grade == :steep { <span class="badge warning">"Steep"</span> }
  if grade == :gentle { <span class="badge">"Gentle"</span> }
}
