.job-buttons { display: flex; gap: 0.25rem }
