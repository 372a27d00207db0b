// What's wrong with a draft, and where.
import ./groups { Span }

// A mistake has to be mended before the forecast can be relied on. A caution deserves a look.
pub table Severity | title: Str {
  mistake          | "Mistake"
  caution          | "Caution"
}

pub data Problem { span: Span, severity: Severity, message: Text }

pub fn mistake(span: Span, message: Str) -> Problem {
  Problem { span, severity: :mistake, message }
}

pub fn caution(span: Span, message: Str) -> Problem {
  Problem { span, severity: :caution, message }
}
