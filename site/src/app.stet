import ./views/play { Play }

view Page() {
  <div class="light"><Play/></div>
}
