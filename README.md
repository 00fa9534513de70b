# Block Ownership History

An HTTP service that stores carriers' porting events, and answers who served each number in a block on a date. SPEC.md describes it.
