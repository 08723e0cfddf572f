// The steps that Undo and Redo go through. They may lead from one project to another.
import extra/undo { History }
import ../rules/project { Project }

// Which of the projects that have been opened in turn is the present one. Each uses the same ids
// for other things, so an id means something only together with this.
pub var project_number = 0

data Step { project: Project, project_number: Int }

var steps = History<Step>.new(max_steps: 200)

pub live can_undo = @steps.can_undo()
pub live can_redo = @steps.can_redo()

pub fn record(before: Project) { @steps.record(step_for(before)) }

pub fn begin_another_project() { @project_number += 1 }

// These two give the project to show in place of `present`, or none if there's no step to take.
pub fn step_back(present: Project) -> Project? {
  var step = step_for(present)
  if @steps.undo(edit step) { arrive_at(step) } else { none }
}

pub fn step_forward(present: Project) -> Project? {
  var step = step_for(present)
  if @steps.redo(edit step) { arrive_at(step) } else { none }
}

pub fn clear() { @steps.clear() }

fn step_for(project: Project) -> Step { Step { project, project_number: @project_number } }

fn arrive_at(take step: Step) -> Project {
  @project_number = step.project_number
  step.project
}
