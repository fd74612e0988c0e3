// Lays a tree out on a grid, with a column for each rule and a row for each depth.
import ./tree { Answer, Branch, Tree }

// The middles are counted in half columns, so that they're whole numbers.
pub data Node { part: Tree, branch: Branch, column: Int = 0, parent_middle: Int = 0 }

pub fn Node.span(self) -> Int { @part.question_count() + 1 }

pub fn Node.middle(self) -> Int { 2 * @column + @span() }

pub fn Node.is_on(self, branch: [Answer]) -> Bool {
  @branch.size <= branch.size and branch[..@branch.size] == @branch
}

// The nodes in reading order: a question, then its yes side, and then its no side.
pub fn lay_out(tree: Tree) -> List<Node> { with_descendants(Node { part: tree, branch: [] }) }

fn with_descendants(node: Node) -> List<Node> {
  :ask(question, yes, no) = node.part else return [node]
  left = node.child(yes, Answer { question, is_yes: true }, node.column)
  right = node.child(no, Answer { question, is_yes: false }, node.column + left.span())
  [node] + with_descendants(left) + with_descendants(right)
}

fn Node.child(self, part: Tree, answer: Answer, column: Int) -> Node {
  Node { part, branch: @branch + [answer], column, parent_middle: @middle() }
}
