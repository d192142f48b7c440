// The date to finish a child's book by.
import icons { Icon }
import locale
import ../../src/progress { Progress }

pub view TargetLine(progress: Progress) {
  target = progress.target else return

  <p class="with-icon target">
    <Icon name={icons.target}/>
    <span>"Target: {locale.date(target)}"</span>
  </p>
}
