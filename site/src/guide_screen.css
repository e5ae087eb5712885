.steps, .examples { display: grid; grid-template-columns: repeat(auto-fit, minmax(min(15rem, 100%), 1fr)); gap: 1.5rem; padding: 0; list-style: none }
li { display: grid; gap: .4rem; align-content: start; margin: 0 }
li > * { margin: 0 }
.steps li { counter-increment: step }
.steps h2::before { content: counter(step) ". "; color: var(--primary-text) }
.examples li { justify-items: center }
.picture { width: 9rem; margin: .75rem }
