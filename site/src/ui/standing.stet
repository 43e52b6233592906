import icons { Icon }
import ../words/sentences { about_sale }

// How the roof stands against what was sold.
pub view Standing(placed: Int, sold: Int?) {
  if sold is some(count) {
    <p class="standing" class.short={placed < count} role="status">
      <Icon name={if placed < count { icons.triangle_alert } else { icons.circle_check }}/>
      {about_sale(placed, count)}
    </p>
  }
}
