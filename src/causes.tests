fn judge_signs(signs: [Sign]) -> Verdict { judge(signs.map(sign => Clue { sign, source: "" })) }

expect judge_signs([]) == :no_evidence
expect judge_signs([:about_sender]) == :no_evidence
expect judge_signs([:cause(:bad_address), :cause(:bad_address)]) == :classified(:bad_address)
expect judge_signs([:about_sender, :cause(:slowdown)]) == :classified(:slowdown)
expect judge_signs([:about_sender, :cause(:bad_address)]) == :conflicting

// Evidence isn't a vote.
expect judge_signs([:cause(:slowdown), :cause(:slowdown), :cause(:full_mailbox)]) == :conflicting
