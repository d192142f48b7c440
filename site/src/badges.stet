// The small labels that several screens show.
import ../../share/book_details { Subject }

pub view SubjectBadge(subject: Subject) {
  <span class="badge hue-{Int(subject) + 1}">{subject.label}</span>
}
