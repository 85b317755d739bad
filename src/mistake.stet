// Why notes are refused.

pub data Mistake { line_number: Int, message: Text }
pub data Rejected { mistakes: List<Mistake> }
