.person-buttons { --gap: .1rem; justify-content: end }
