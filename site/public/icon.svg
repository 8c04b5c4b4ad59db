<svg xmlns="http://www.w3.org/2000/svg" viewBox="-16 -16 32 32" fill="#ffc933">
  <ellipse rx="3" ry="16" transform="rotate(0)"/>
  <ellipse rx="3" ry="16" transform="rotate(30)"/>
  <ellipse rx="3" ry="16" transform="rotate(60)"/>
  <ellipse rx="3" ry="16" transform="rotate(90)"/>
  <ellipse rx="3" ry="16" transform="rotate(120)"/>
  <ellipse rx="3" ry="16" transform="rotate(150)"/>
  <circle r="8" fill="#4a2c10"/>
</svg>
