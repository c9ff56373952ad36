.standing { max-width: 46rem; margin: 0; padding: 0.6rem 0.9rem; border: 1px solid var(--rule); border-radius: var(--radius); background: var(--secondary); font-size: 0.95rem; font-weight: 600 }
