import ./views/play { Play }

view Page() {
  <div class="light wall"><Play/></div>
}
