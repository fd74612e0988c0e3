// The calf's tree, with the branch of one decision lit.
import ../calf/habit { Habit }
import ../calf/layout { Node, lay_out }
import ../calf/tree { Branch, Tree, lessons_along }
import ../rules/hunt { Move }
import ./review
import ./words

pub view Diagram(tree: Tree, lessons: [Move], lit: Branch?) {
  live columns = tree.question_count() + 1

  <div class="tree" role="list" aria-label="The calf's tree" style.--columns="{@columns}">
    for node in lay_out(tree) key node.branch {
      is_lit = lit is some(branch) and node.is_on(branch)
      depth = node.branch.size
      if depth > 0 { <Limb node={node} columns={@columns} is_lit={is_lit}/> }
      <div
        class="node"
        class.lit={is_lit}
        role="listitem"
        aria-level={depth + 1}
        aria-current={is_lit}
        style.--depth="{depth}"
        style.grid-area="{2 * depth + 1} / {node.column + 1} / span 1 / span {node.span()}"
      >
        if node.branch.last() is some(answer) {
          <small class="answer">
            if answer.is_yes { "yes" } else { "no" }
          </small>
        }
        match node.part {
          :ask(question, _, _) => <p class="box question">{question.text}</p>
          :rule(habit) => <Rule
            habit={habit}
            lessons={lessons_along(node.branch, lessons)}
            on.open={review.open(:rule(node.branch, habit))}
          />
        }
      </div>
    }
  </div>
}

// The curve from a node's parent down to it.
view Limb(node: Node, columns: Int, is_lit: Bool) {
  <svg
    class="limb"
    class.lit={is_lit}
    viewBox="0 0 {2 * columns} 10"
    preserveAspectRatio="none"
    aria-hidden="true"
    style.--depth="{node.branch.size}"
    style.grid-row="{2 * node.branch.size}"
  >
    <path d="M{node.parent_middle} 0C{node.parent_middle} 6 {node.middle()} 1 {node.middle()} 10"/>
  </svg>
}

view Rule(habit: Habit, lessons: [Move], on.open) {
  live fitted = lessons.count(lesson => habit.fits(lesson))

  <button class="plain box rule" on.click={on.open()}>
    <b>{words.rule(habit)}</b>
    <span class="dots" role="img" aria-label="fits {@fitted} of {lessons.size}">
      for i, lesson in lessons key i { <i class="dot" class.odd={not habit.fits(lesson)}></i> }
    </span>
  </button>
}
