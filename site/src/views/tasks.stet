pub view Tasks(tasks: [Text]) {
  <ol class="tasks">
    for i, task in tasks key i { <li>{task}</li> }
  </ol>
}
