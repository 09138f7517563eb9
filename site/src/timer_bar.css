aside {
  display: flex;
  flex-wrap: wrap;
  align-items: center;
  gap: 0.5rem 1rem;
  margin-bottom: 1.75rem;
  padding: 0.75rem 1rem;
  border: 1px solid var(--ring);
  border-radius: var(--radius);
  background: var(--selected);
}

.elapsed { font: 600 1.75rem/1 var(--font-heading) }
.details { flex: 1 1 10rem }
p { max-width: none; margin: 0 }
.remaining { font-weight: 600 }

/* Both endings look alike, so that neither seems to be the right answer. */
.ending { background: var(--primary); color: var(--primary-foreground) }
.ending:hover { background: var(--primary-hover) }
