.welcome { display: grid; grid-template-columns: 1fr 1fr; align-items: center; min-height: 100dvh; max-width: none; padding: 0 }
.pitch { align-self: stretch; display: grid; align-content: center; gap: 1.25rem; padding: clamp(1.5rem, 6vw, 6rem); background: #14294b; color: #fff }
.pitch :global(svg) { width: 3rem; height: 3rem; color: #8fb8f5 }
h1 { margin: 0; font-size: clamp(1.75rem, 3.2vw, 2.75rem); line-height: 1.1 }
p { margin: 0; max-width: 30rem; font-size: 1.125rem; color: #cfdcf2 }
ol { display: flex; flex-direction: column-reverse; gap: .375rem; max-width: 30rem; margin: 1rem 0 0; padding: 0; list-style: none }
li { display: flex; justify-content: space-between; align-items: baseline; margin: 0; padding: .625rem 1rem; border-radius: var(--radius); background: #ffffff1a; font-weight: 600 }
li:nth-child(2) { width: 78%; background: #ffffff29 }
li:nth-child(3) { width: 56%; background: #ffffff38 }
small { color: #dfe8f8; font-weight: 400 }

@media (max-width: 48rem) {
  .welcome { grid-template-columns: 1fr; align-content: start; gap: 1.5rem; padding-bottom: 1.5rem }
  ol { display: none }
}
