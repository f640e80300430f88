import ./boat { Boat }

view Page() {
  <main>
    <header>
      <h1>"Snake Boat Rhythm Trials"</h1>
      <p>"Click a rower to give them a stroke. What you hear is what steers."</p>
    </header>
    <Boat/>
  </main>
}
