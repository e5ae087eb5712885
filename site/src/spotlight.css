.shade { fill: var(--background); fill-opacity: .78; fill-rule: evenodd }
