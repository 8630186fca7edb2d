/* Its first line sits in the margin, so that the results seldom jump as it comes and goes. */
#still-showing { margin: -1.45rem 0 0.05rem; font-size: 0.85rem; line-height: 1.4rem }
#still-showing :global(code) { line-height: 1 }
#still-showing + :global(*) { opacity: 0.65 }
#also-variable { margin: 1.7rem 0 0.6rem; padding-top: 1rem; border-top: 1px solid var(--border) }
