.effect { min-height: 2.5rem; padding-top: 1rem }
